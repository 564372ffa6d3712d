
3466121314 8381 7 3 7382

