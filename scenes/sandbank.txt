// Two slashes start a comment.
title A home in the sandbank
chamber 2 Nursery
predator shark at 2:00 for 0:30 from left

~~~~~~~~~~~~~~~~~~~~~~~~~~~~
~~~~~~~~~~~~~~~~~~~~~~~~~~~~
~~~~~~~~~~~~~~~~~~~~~~~~~~~~
~~~~~~~~~~~~~~~~~~~~~~~~~~~~
~~~~~~~~~~~~~~~~~~~~~~~~~~~~
~~~~~~~~~~~~~@~~~~~~~~~~~~~~
............................
............###.............
....ssss....................
====mmmm=========mmmmm======
=================mmmmm======
============================
