1: ok
2: canceled
3: ok
read ping by 15ms
4: 3 bytes
5: 3 bytes
6: 3 bytes
gave back: true
gave back all: 1
0 pending, room for 8
crossings saved: 1
