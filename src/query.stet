// The names in a request's query string.
