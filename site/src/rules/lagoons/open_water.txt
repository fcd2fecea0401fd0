~ ~ ~ ~ . . . . . . . . . . . . . . . ~ ~ ~ ~
 ~ ~ . . . . . . . . . . . . . . . . . . ~ ~ ~
~ ~ . . . . . . . . . . . . . . . . . . . ~ ~
 ~ . . . . . . . . . . . . . . . . . . . . ~ ~
~ r R . . . . . . . . . . . . . . . . . . . ~
 . r . . . . . . . . . . . . . . . . . * * . ~
. . . . . . . . . . . . . . . . . . . * * * .
 . p . . . . . . . . . . . . . . . . . * * . ~
~ p P . . . . . . . . . . . . . . . . . . . ~
 ~ . . . . . . . . . . . . . . . . . . . . ~ ~
~ ~ . . . . . . . . . . . . . . . . . . . ~ ~
 ~ ~ . . . . . . . . . . . . . . . . . . ~ ~ ~
~ ~ ~ ~ . . . . . . . . . . . . . . . ~ ~ ~ ~
