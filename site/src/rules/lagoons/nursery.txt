~ ~ ~ ~ ~ ~ ~ ~ ~ ~ ~ ~ ~ ~ ~ ~ ~ ~ ~ ~ ~ ~ ~
 ~ ~ ~ ~ ~ . . . . . . . . . . . . ~ ~ ~ ~ ~ ~
~ ~ ~ . . . . . . . . . . . . . . . . . ~ ~ ~
 ~ ~ . . . . . . . o . . . . . . . . . . ~ ~ ~
~ ~ r R . . . . . . . . . . . . . . . . . ~ ~
 ~ . r . . . . . . . . . . . . . . * * . . ~ ~
~ . . . . . . o . . . . # . . . . * * * . . ~
 ~ . p . . . . . . . . . . . . . . * * . . ~ ~
~ ~ p P . . . . . . . . . . . . . . . . . ~ ~
 ~ ~ . . . . . . . o . . . . . . . . . . ~ ~ ~
~ ~ ~ . . . . . . . . . . . . . . . . . ~ ~ ~
 ~ ~ ~ ~ ~ . . . . . . . . . . . . ~ ~ ~ ~ ~ ~
~ ~ ~ ~ ~ ~ ~ ~ ~ ~ ~ ~ ~ ~ ~ ~ ~ ~ ~ ~ ~ ~ ~
