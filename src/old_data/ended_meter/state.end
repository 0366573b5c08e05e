
3365621895 4543 14 2 2448
