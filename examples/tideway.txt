# One of each kind of meeting, in a stream that sets every vessel to the east.
title Five meetings in a tideway
own    Osprey:    east 0, north 0,         heading 030, course 044, speed 10
target Tern:      bearing 032, range 3.0,  heading 210, course 196, speed 9
target Gannet:    bearing 090, range 2.8,  heading 315, course 326, speed 11
target Skua:      bearing 141, range 2.0,  heading 005, course 015, speed 16
target Petrel:    bearing 222, range 2.3,  heading 032, course 040, speed 17
target Puffin:    bearing 335, range 1.9,  heading 043, course 066, speed 5
