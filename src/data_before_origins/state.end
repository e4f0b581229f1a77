
2222776521 3621 13 2 1783
