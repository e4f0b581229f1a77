
1456795355 3376 12 2 1969
