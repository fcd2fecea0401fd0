{"name":"Home","weather":"8","rival":"dozy","survey":{"marks":["shore","shore","shore","shore","shore","shore","shore","shore","shore","shore","shore","shore","shore","shore","shore","shore","shore","shore","shore","shore","shore","shore","shore","shore","shore","shore","shore","water","water","water","water","water","water","water","water","water","water","water","water","water","shore","shore","shore","shore","shore","shore","shore","shore","shore","water","water","water","water","water","water","water","water","water","water","water","water","water","water","water","water","water","reef","shore","shore","shore","shore","rivals_bubble","rivals_snail","water","water","water","water","water","loose_bubble","water","water","water","water","water","water","water","water","water","water","shore","shore","shore","shore","shore","water","rivals_bubble","water","water","water","water","water","water","water","water","water","water","water","water","water","water","water","water","water","shore","shore","shore","water","water","water","water","water","water","water","water","water","water","water","water","water","water","water","water","food","food","water","water","shore","shore","shore","water","water","water","water","water","water","loose_bubble","water","water","water","water","reef","water","water","water","water","food","food","food","water","water","shore","shore","water","water","water","water","water","water","water","water","water","water","water","water","water","water","water","water","food","food","water","water","shore","shore","shore","shore","water","players_bubble","water","water","water","water","water","water","water","water","water","water","water","water","water","water","water","water","water","shore","shore","shore","shore","players_bubble","players_snail","water","water","water","water","water","loose_bubble","water","water","water","water","water","water","water","water","water","water","shore","shore","shore","shore","shore","shore","water","water","water","water","water","water","water","water","water","water","water","water","water","water","water","water","water","shore","shore","shore","shore","shore","shore","shore","water","water","water","water","water","water","water","water","water","water","water","water","water","shore","shore","shore","shore","shore","shore","shore","shore","shore","shore","shore","shore","shore","shore","shore","shore","shore","shore","shore","shore","shore","shore","shore","shore","shore","shore","shore","shore","shore"]}}