> 10:25
  150 guests an hour. Free: burners 4, pots 8, hands 6
  dal   runs out 12:00
  sabzi runs out 12:00
  rice  runs out 12:00
  CALL 1: soak full dal, 10 min to spare
> 10:25 ok 1
  150 guests an hour. Free: burners 4, pots 7, hands 6
  dal   runs out 12:00 [#1 soaking]
  sabzi runs out 12:00
  rice  runs out 12:00
> 10:55 move 1 prepare
  150 guests an hour. Free: burners 4, pots 7, hands 4
  dal   runs out 12:00 [#1 preparing]
  sabzi runs out 12:00
  rice  runs out 12:00
> 11:00
  150 guests an hour. Free: burners 4, pots 7, hands 4
  dal   runs out 12:00 [#1 preparing]
  sabzi runs out 12:00
  rice  runs out 12:00
  CALL 1: prepare full sabzi, 10 min to spare
> 11:00 ok 1
  150 guests an hour. Free: burners 4, pots 6, hands 0
  dal   runs out 12:00 [#1 preparing]
  sabzi runs out 12:00 [#2 preparing]
  rice  runs out 12:00
> 11:05 done 1
  150 guests an hour. Free: burners 4, pots 6, hands 2
  dal   runs out 12:00 [#1 prepared]
  sabzi runs out 12:00 [#2 preparing]
  rice  runs out 12:00
  CALL 1: cook full dal #1, 10 min to spare
> 11:05 ok 1
  150 guests an hour. Free: burners 2, pots 6, hands 1
  dal   runs out 13:20 [#1 cooking]
  sabzi runs out 12:00 [#2 preparing]
  rice  runs out 12:00
> 11:20 done 2
  150 guests an hour. Free: burners 2, pots 6, hands 5
  dal   runs out 13:20 [#1 cooking]
  sabzi runs out 12:00 [#2 prepared]
  rice  runs out 12:00
  CALL 1: cook full sabzi #2, 10 min to spare
> 11:20 ok 1
  150 guests an hour. Free: burners 1, pots 6, hands 4
  dal   runs out 13:20 [#1 cooking]
  sabzi runs out 13:11 [#2 cooking]
  rice  runs out 12:00
> 11:25 cook full rice
  150 guests an hour. Free: burners 0, pots 5, hands 3
  dal   runs out 13:20 [#1 cooking]
  sabzi runs out 13:11 [#2 cooking]
  rice  runs out 13:20 [#3 cooking]
> 11:50 done 1
  150 guests an hour. Free: burners 2, pots 5, hands 4
  dal   serve #1, runs out 13:20 [#1 ready]
  sabzi runs out 13:11 [#2 cooking]
  rice  runs out 13:20 [#3 cooking]
  CALL 1: soak full dal, 5 min to spare
> 11:50 done 2
  150 guests an hour. Free: burners 3, pots 5, hands 5
  dal   serve #1, runs out 13:20 [#1 ready]
  sabzi serve #2, runs out 13:11 [#2 ready]
  rice  runs out 13:20 [#3 cooking]
  CALL 1: soak full dal, 5 min to spare
> 11:50 done 3
  150 guests an hour. Free: burners 4, pots 5, hands 6
  dal   serve #1, runs out 13:20 [#1 ready]
  sabzi serve #2, runs out 13:11 [#2 ready]
  rice  serve #3, runs out 13:20 [#3 ready]
  CALL 1: soak full dal, 5 min to spare
> 12:10 count 90
  410 guests an hour. Free: burners 4, pots 5, hands 6
  dal   serve #1, runs out 12:26 [#1 ready]
  sabzi serve #2, runs out 12:22 [#2 ready]
  rice  serve #3, runs out 12:26 [#3 ready]
  CALL 1: soak full dal, 68 min late
  CALL 2: prepare full sabzi, 37 min late
  CALL 3: cook full rice, 8 min late
  CALL 4: soak full dal, 29 min to spare
  waiting: prepare full sabzi, 26 min to spare, short of hands
> 12:10 volunteers 4
  410 guests an hour. Free: burners 4, pots 5, hands 4
  dal   serve #1, runs out 12:26 [#1 ready]
  sabzi serve #2, runs out 12:22 [#2 ready]
  rice  serve #3, runs out 12:26 [#3 ready]
  CALL 1: soak full dal, 68 min late
  CALL 2: prepare full sabzi, 37 min late
  CALL 3: soak full dal, 29 min to spare
  waiting: cook full rice, 8 min late, short of hands
  waiting: prepare full sabzi, 26 min to spare, short of hands
> 12:11 off sabzi 12:30
  410 guests an hour. Free: burners 4, pots 5, hands 4
  dal   serve #1, runs out 12:26 [#1 ready]
  sabzi serve #2, runs out 12:22, put off [#2 ready]
  rice  serve #3, runs out 12:26 [#3 ready]
  CALL 1: soak full dal, 69 min late
  CALL 2: cook full rice, 9 min late
> 12:11 cook full rice
  410 guests an hour. Free: burners 3, pots 4, hands 3
  dal   serve #1, runs out 12:26 [#1 ready]
  sabzi serve #2, runs out 12:22, put off [#2 ready]
  rice  serve #3, runs out 12:26 [#3 ready] [#4 cooking]
  CALL 1: soak full dal, 69 min late
> 12:35 empty 3
  410 guests an hour. Free: burners 3, pots 5, hands 3
  dal   serve #1, about to run out [#1 ready]
  sabzi serve #2, about to run out [#2 ready]
  rice  OUT [#4 cooking]
  CALL 1: soak full dal, 85 min late
  CALL 2: soak full dal, 29 min to spare
  waiting: prepare full sabzi, 50 min late, short of hands
  waiting: cook full rice, 5 min to spare, short of hands
  waiting: prepare full sabzi, 26 min to spare, short of hands
> 12:36 done 4
  410 guests an hour. Free: burners 4, pots 5, hands 4
  dal   serve #1, about to run out [#1 ready]
  sabzi serve #2, about to run out [#2 ready]
  rice  serve #4, runs out 13:05 [#4 ready]
  CALL 1: soak full dal, 85 min late
  CALL 2: prepare full sabzi, 50 min late
  CALL 3: soak full dal, 29 min to spare
  waiting: cook full rice, 4 min to spare, short of hands
  waiting: prepare full sabzi, 26 min to spare, short of hands
> 12:41 done 3
  Refused: there's no such batch.
> 12:41 count 70000
  Refused: that line isn't understood.
> 12:00 count 5
  Refused: the clock went back.
> 13:00 equipment 3 8
  410 guests an hour. Free: burners 3, pots 5, hands 4
  dal   serve #1, about to run out [#1 ready]
  sabzi serve #2, about to run out [#2 ready]
  rice  serve #4, runs out 13:05 [#4 ready]
  CALL 1: soak full dal, 85 min late
  CALL 2: prepare full sabzi, 50 min late
  waiting: cook full rice, 19 min late, short of hands
  waiting: prepare full sabzi, 26 min to spare, short of hands
> 13:00 hours 12:00 14:15
  410 guests an hour. Free: burners 3, pots 5, hands 4
  dal   serve #1, about to run out [#1 ready]
  sabzi serve #2, about to run out [#2 ready]
  rice  serve #4, runs out 13:05 [#4 ready]
  CALL 1: prepare full sabzi, 50 min late
  waiting: cook full rice, 19 min late, short of hands
> 13:50
  410 guests an hour. Free: burners 3, pots 5, hands 4
  dal   OUT [#1 ready]
  sabzi OUT [#2 ready]
  rice  serve #4, about to run out [#4 ready]
  THROW OUT #1
  THROW OUT #2
  CALL 1: cook half rice, 20 min late
