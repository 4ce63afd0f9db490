
2005407569 26247 46 2 4722
