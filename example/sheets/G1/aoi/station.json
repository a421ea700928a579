{"rotation": 0, "flipped": true}
