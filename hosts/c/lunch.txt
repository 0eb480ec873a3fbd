# The hall opens at 12:00, and each call comes in time for it.
10:25
10:25 ok 1
10:55 move 1 prepare
11:00
11:00 ok 1
11:05 done 1
11:05 ok 1
11:20 done 2
11:20 ok 1
11:25 cook full rice
11:50 done 1
11:50 done 2
11:50 done 3
# Two buses come, and some volunteers go to serve.
12:10 count 90
12:10 volunteers 4
# The cooks would rather have rice than sabzi just now.
12:11 off sabzi 12:30
12:11 cook full rice
12:35 empty 3
12:36 done 4
# Mistakes are refused.
12:41 done 3
12:41 count 70000
12:00 count 5
# A burner fails, and the meal is to end early.
13:00 equipment 3 8
13:00 hours 12:00 14:15
# Nobody has reported the first pots empty, so they're withdrawn.
13:50
