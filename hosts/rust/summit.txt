465000 5170000 car park
465040 5170095
465130 5170160
465155 5170290
465260 5170330
465410 5170320
465480 5170410 lake
465470 5170560
465590 5170640
465560 5170760
465690 5170850 summit
465560 5170760
465590 5170640
465470 5170560
465480 5170410
465410 5170320
465260 5170330
465155 5170290
465130 5170160
465040 5170095
465000 5170000
