{"journal":{"lagoon":{"name":"Home","weather":8,"rival":"dozy","survey":{"marks":["shore","shore","shore","shore","shore","shore","shore","shore","shore","shore","shore","shore","shore","shore","shore","shore","shore","shore","shore","shore","shore","shore","shore","shore","shore","shore","shore","water","water","water","water","water","water","water","water","water","water","water","water","water","shore","shore","shore","shore","shore","shore","shore","shore","shore","water","water","water","water","water","water","water","water","water","water","water","water","water","water","water","water","water","reef","shore","shore","shore","shore","rivals_bubble","rivals_snail","water","water","water","water","water","loose_bubble","water","water","water","water","water","water","water","water","water","water","shore","shore","shore","shore","shore","water","rivals_bubble","water","water","water","water","water","water","water","water","water","water","water","water","water","water","water","water","water","shore","shore","shore","water","water","water","water","water","water","water","water","water","water","water","water","water","water","water","water","food","food","water","water","shore","shore","shore","water","water","water","water","water","water","loose_bubble","water","water","water","water","reef","water","water","water","water","food","food","food","water","water","shore","shore","water","water","water","water","water","water","water","water","water","water","water","water","water","water","water","water","food","food","water","water","shore","shore","shore","shore","water","players_bubble","water","water","water","water","water","water","water","water","water","water","water","water","water","water","water","water","water","shore","shore","shore","shore","players_bubble","players_snail","water","water","water","water","water","loose_bubble","water","water","water","water","water","water","water","water","water","water","shore","shore","shore","shore","shore","shore","water","water","water","water","water","water","water","water","water","water","water","water","water","water","water","water","water","shore","shore","shore","shore","shore","shore","shore","water","water","water","water","water","water","water","water","water","water","water","water","water","shore","shore","shore","shore","shore","shore","shore","shore","shore","shore","shore","shore","shore","shore","shore","shore","shore","shore","shore","shore","shore","shore","shore","shore","shore","shore","shore","shore","shore"]}},"luck":788639468,"turns":[{"rivals_plan":{"trim":{"move":[{"q":1,"r":3},{"q":0,"r":5}]},"shapes_tried":6},"players_trim":{"add":{"q":-1,"r":10}}}],"rivals_plan":{"trim":{"add":{"q":4,"r":3}},"shapes_tried":6}},"checksum":502251542}