// Plans how surgical instrument trays circulate through a hospital's supply room.
