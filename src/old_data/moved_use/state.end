
3029361115 5164 19 2 2265
