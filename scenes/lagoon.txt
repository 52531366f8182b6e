// Three chambers under a lagoon floor.
//   ~ water   . sand   = mud   # stone   s m sand and mud to dig out   @ the shrimp

title Life under the lagoon
chamber 1 Pantry
chamber 2 Nursery
chamber 3 Living room

predator shark at 8:00 for 0:40 from left
predator barracuda at 20:00 for 0:25 from right
predator grouper at 33:00 for 0:50 from left

~~~~~~~~~~~~~~~~~~~~~~~~~~~~~~~~~~~~~~~~~~~~~~~~~~~~
~~~~~~~~~~~~~~~~~~~~~~~~~~~~~~~~~~~~~~~~~~~~~~~~~~~~
~~~~~~~~~~~~~~~~~~~~~~~~~~~~~~~~~~~~~~~~~~~~~~~~~~~~
~~~~~~~~~~~~~~~~~~~~~~~~~~~~~~~~~~~~~~~~~~~~~~~~~~~~
~~~~~~~~~~~~~~~~~~~~~~~~~~~~~~~~~~~~~~~~~~~~~~~~~~~~
~~~~~~~~~~~~~~~~~~~~~~~~~~~~~~~~~~~~~~~~~~~~~~~~~~~~
~~~~~~~~~~~~~~~~~~~~~~~~~~~~~~~~~~~~~~~~~~~~~~~~~~~~
~~~~~~~~~~~~~~~~~~~~~~~~~~~~~~~~~~~~~~~~~~~~~~~~~~~~
~~~~~~~~~~~~~~~~~~~~~~~~~~~~~~~~~~~~~~~~~~~~~~~~~~~~
~~~###~~~~~~~~~~~~~~~~~~~~~~~~~~~~~~~~~~~~~~~~~~~~~~
..#####~~~~~~~~~~~~~~~~~~~~~~~~~~~~~~~~~~~~~~~##~~..
..#####....~~~~~~~~~~~~~@~~~~~~~~~~~~~~~.....####...
...###.......................................####...
....................................................
....................................................
.......................###..........................
======................#####.........ssssss..........
===========...........####.........ssssssss......===
================..............======ssssss....======
=========mmmmm======================================
========mmmmmmm=================##==================
=========mmmmm=================####======......=====
==##======================..====##====............==
.####.....=========.................................
..##...................sssssss...............###....
......................sssssssss.............#####...
=====...........##.....sssssss........=======###====
===============####=================================
====================================================
