
806079616 10595 19 2 5588
