1: ok
2: canceled
3: ok
read ping by 15ms
0 pending, room for 8
crossings saved: -1
