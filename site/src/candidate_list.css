.address { display: block; overflow-wrap: anywhere }
