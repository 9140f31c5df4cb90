
3556856088 28292 47 2 5055
