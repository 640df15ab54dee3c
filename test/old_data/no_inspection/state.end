
3059351861 2818 10 2 1770
