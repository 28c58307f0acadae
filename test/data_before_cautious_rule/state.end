
2690435481 7879 5 3 7580

