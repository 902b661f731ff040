	л█n\■pЙRЫ┼ёQ╟.ш─Э╡╦┐вехHkць