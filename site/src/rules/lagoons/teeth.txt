~ ~ ~ ~ . . . . . . . . . . . . . . . ~ ~ ~ ~
 ~ ~ . . . . . . # . . . . . . . . . . . ~ ~ ~
~ ~ . . . . . . . . . . . . # . . . . . . ~ ~
 ~ . . . . . . . . . . . . . . . . . . . ~ ~ ~
~ r R . . . . . . # . . . . . . o . . . . . ~
 . r . . . . . . . . . . . . . . . . . * * . ~
. . . . . o o . . . . . . # . . . . . * * * .
 . p . . . . . . . . . . . . . . . . . * * . ~
~ p P . . . . . . # . . . . . . o . . . . . ~
 ~ . . . . . . . . . . . . . . . . . . . ~ ~ ~
~ ~ . . . . . . . . . . . . # . . . . . . ~ ~
 ~ ~ . . . . . . # . . . . . . . . . . . ~ ~ ~
~ ~ ~ ~ . . . . . . . . . . . . . . . ~ ~ ~ ~
