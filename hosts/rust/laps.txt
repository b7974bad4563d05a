0 0
603 3
603 197
299 197
300 503
0 500
2 0
603 -2
597 200
297 203
300 500
1 503
3 -3
602 0
599 202
303 198
301 497
-1 497
-3 -3
