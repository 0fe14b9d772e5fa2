
528199622 8680 18 2 4158
