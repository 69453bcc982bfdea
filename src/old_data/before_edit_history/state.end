
1967047289 12553 7 3 10850
