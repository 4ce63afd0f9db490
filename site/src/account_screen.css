form.card { max-width: 28rem }
