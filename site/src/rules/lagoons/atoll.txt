~ ~ ~ ~ . . . . . . . . . . . . . . . ~ ~ ~ ~
 ~ ~ . . . . . . . . o . . . . . . . . . ~ ~ ~
~ ~ . . . . . . . . . . . . . . . . . . . ~ ~
 ~ . . . . . . . . . . . . . . . # . . . . ~ ~
~ r R . . . . . . # # # . . . . . . . . . . ~
 . r . . . . . . # . . . . . . . . . . * * . ~
. . . . . . . . . o o o . . . . . . . * * * .
 . p . . . . . . # . . . . . . . . . . * * . ~
~ p P . . . . . . # # # . . . . . . . . . . ~
 ~ . . . . . . . . . . . . . . . # . . . . ~ ~
~ ~ . . . . . . . . . . . . . . . . . . . ~ ~
 ~ ~ . . . . . . . . o . . . . . . . . . ~ ~ ~
~ ~ ~ ~ . . . . . . . . . . . . . . . ~ ~ ~ ~
