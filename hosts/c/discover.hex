01010601deadbeef000480000000000000000000000000000a04000152540012
3456000000000000000000000000000000000000000000000000000000000000
0000000000000000000000000000000000000000000000000000000000000000
0000000000000000000000000000000000000000000000000000000000000000
0000000000000000000000000000000000000000000000000000000000000000
0000000000000000000000000000000000000000000000000000000000000000
0000000000000000000000000000000000000000000000000000000000000000
0000000000000000000000006382536335010137090103060f112b3c43795d02
00005e030102013c14505845436c69656e743a417263683a30303030303c0c3a
554e44493a303032303031520d01066c6162342f370203737734ff
