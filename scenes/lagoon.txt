// Three chambers under a lagoon floor.
//   ~ water   . sand   = mud   # stone   s m sand and mud to dig out   @ the shrimp

~~~~~~~~~~~~~~~~~~~~~~~~~~~~~~~~~~~~~~~~~~~~~~~~~~~~
~~~~~~~~~~~~~~~~~~~~~~~~~~~~~~~~~~~~~~~~~~~~~~~~~~~~
~~~~~~~~~~~~~~~~~~~~~~~~~~~~~~~~~~~~~~~~~~~~~~~~~~~~
~~~~~~~~~~~~~~~~~~~~~~~~~~~~~~~~~~~~~~~~~~~~~~~~~~~~
~~~~~~~~~~~~~~~~~~~~~~~~~~~~~~~~~~~~~~~~~~~~~~~~~~~~
~~~~~~~~~~~~~~~~~~~~~~~~~~~~~~~~~~~~~~~~~~~~~~~~~~~~
~~~~~~~~~~~~~~~~~~~~~~~~~~~~~~~~~~~~~~~~~~~~~~~~~~~~
~~~~~~~~~~~~~~~~~~~~~~~~~~~~~~~~~~~~~~~~~~~~~~~~~~~~
~~~~~~~~~~~~~~~~~~~~~~~~~~~~~~~~~~~~~~~~~~~~~~~~~~~~
~~~###~~~~~~~~~~~~~~~~~~~~~~~~~~~~~~~~~~~~~~~~~~~~~~
..#####~~~~~~~~~~~~~~~~~~~~~~~~~~~~~~~~~~~~~~~##~~..
..#####....~~~~~~~~~~~~~@~~~~~~~~~~~~~~~.....####...
...###.......................................####...
....................................................
....................................................
.......................###..........................
======................#####.........ssssss..........
===========...........####.........ssssssss......===
================..............======ssssss....======
=========mmmmm======================================
========mmmmmmm=================##==================
=========mmmmm=================####======......=====
==##======================..====##====............==
.####.....=========.................................
..##...................sssssss...............###....
......................sssssssss.............#####...
=====...........##.....sssssss........=======###====
===============####=================================
====================================================
