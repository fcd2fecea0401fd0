~ ~ ~ ~ ~ ~ ~ ~ ~ ~ ~ ~ ~ ~ ~ ~ ~ ~ ~ ~ ~ ~ ~
 ~ ~ ~ ~ . . . . . . . . . . . . . ~ ~ ~ ~ ~ ~
~ ~ ~ . . . . . . . . . . . . . . . . . ~ ~ ~
 ~ ~ r R . . . . . o . . . . . . . . . . ~ ~ ~
~ ~ . r . . . . . . . . . . . . . . . . . ~ ~
 ~ . . . . . . . . . . . . . . . . * * . . ~ ~
~ . . . . . . o . . . . # . . . . * * * . . ~
 ~ . . . . . . . . . . . . . . . . * * . . ~ ~
~ ~ . p . . . . . . . . . . . . . . . . . ~ ~
 ~ ~ p P . . . . . o . . . . . . . . . . ~ ~ ~
~ ~ ~ . . . . . . . . . . . . . . . . . ~ ~ ~
 ~ ~ ~ ~ . . . . . . . . . . . . . ~ ~ ~ ~ ~ ~
~ ~ ~ ~ ~ ~ ~ ~ ~ ~ ~ ~ ~ ~ ~ ~ ~ ~ ~ ~ ~ ~ ~
