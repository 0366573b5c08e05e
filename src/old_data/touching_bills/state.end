
960523724 4527 15 2 2265
