request deadbeef
  option 53: size 1
  option 55: size 9
  option 93: size 2
  option 94: size 3
  option 60: size 32
  option 82: size 13
    sub-option 1: size 6
    sub-option 2: size 3
reply of 542 bytes, to boot pxelinux.0
  option 53: size 1
  option 54: size 4
  option 51: size 4
  option 1: size 4
  option 3: size 4
  option 17: size 34
  option 6: size 8
  option 121: size 208
  option 82: size 13
  option 15: size 23
  left out: 209
