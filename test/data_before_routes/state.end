
918734741 11793 27 2 5008
