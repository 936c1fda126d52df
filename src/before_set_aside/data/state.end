
4049700048 12025 22 2 4496
