
3145236364 7289 20 2 4380
