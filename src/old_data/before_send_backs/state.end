
2003638443 15458 10 3 11833
