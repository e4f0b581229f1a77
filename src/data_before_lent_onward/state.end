
680474873 5140 17 2 1765
