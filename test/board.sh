#!/bin/sh
# Presses buttons on the sample display, and reads its board.
set -eu

stet build --lib c langar.stet -o dist/board
cc -Wall -Wextra -Werror -fsanitize=address,undefined -fno-sanitize-recover=all -iquote dist/board \
  hosts/c/display.c dist/board/langar_rt.c dist/board/liblangar.a -pthread -o dist/board/display

# Gives a new display these lines, and keeps what it prints for the last one.
press() {
  printf '%s\n' "$@" | dist/board/display > dist/board/out
  board=$(awk '/^>/ { text = ""; next } { text = text $0 "\n" } END { print text }' dist/board/out)
}

expected() { cat dist/board/out; echo "Expected: $1"; exit 1; }

shows() {
  for line; do
    echo "$board" | grep -qxF "  $line" || expected "$line"
  done
}

# The lines that match a pattern are just this one, or none if it's empty.
only() { [ "$(echo "$board" | grep -E "$1" | cut -c3-)" = "$2" ] || expected "for $1, only '$2'"; }

pace_is() { echo "$board" | grep -q "^  $1 guests an hour" || expected "a pace of $1"; }

# A pot that's reported late keeps for two hours from the time that the cooks give.
press '11:00 cook full rice' '14:00 done 1 11:25'
shows 'rice  OUT [#1 ready]' 'THROW OUT #1' '150 guests an hour. Free: burners 4, pots 7, hands 6'
press '11:00 cook full rice' '12:10 done 1 11:25' '13:24'
shows 'rice  serve #1, runs out 13:25 [#1 ready]'
press '11:00 cook full rice' '12:10 done 1 11:25' '13:25'
shows 'rice  OUT [#1 ready]' 'THROW OUT #1'

# The time has to be from when its cooking began, up to the report.
begun='11:00 cook full rice
11:00 prepare full sabzi'
for time in 10:59 11:31; do
  press "$begun" "11:30 done 1 $time"
  shows 'Refused: that time is before its cooking began, or is still to come.'
done
press "$begun" '11:30 done 2 11:31'
shows "Refused: that batch isn't at the right stage."
press "$begun" '11:30 done 9 11:31'
shows "Refused: there's no such batch."
press "$begun" '11:30 done 1 11:60'
shows "Refused: that line isn't understood."
press "$begun" '11:30 done 1 11:00'
shows 'rice  serve #1, runs out 13:00 [#1 ready]'
press "$begun" '11:30 done 1'
plain=$board
press "$begun" '11:30 done 1 11:30'
[ "$board" = "$plain" ]

# The board says when the hall has closed.
press '14:59'
shows 'dal   OUT' 'sabzi OUT' 'rice  OUT'
press '15:00'
shows 'dal   closed' 'sabzi closed' 'rice  closed'
press '15:00' '15:00 hours 18:00 21:00'
shows 'dal   runs out 18:00' 'sabzi runs out 18:00' 'rice  runs out 18:00'

# Every dish is closed from the closing time that's in force, and never before, whatever its food.
for hours in 12:00-14:30 12:00-15:30 14:10-15:10 16:00-14:20; do
  closing=${hours#*-}
  [ "$hours" != 16:00-14:20 ] || closing=15:00  # Those hours are refused.
  press '14:00 cook full rice' '14:00 done 1' '14:00 cook full dal' '14:00 off sabzi 18:00' \
    "14:00 hours ${hours%-*} ${hours#*-}" $(seq -f '14:%02g' 0 59) $(seq -f '15:%02g' 0 59)
  awk -v closing="$closing" '
    /^>/ { time = $2 }
    /^  (dal|sabzi|rice) / && (time >= closing) != ($0 ~ /closed/) {
      print "At " time ", closing at " closing ":" $0
      exit 1
    }' dist/board/out
  shows 'dal   closed [#2 cooking]' 'sabzi closed, put off' 'rice  serve #1, closed [#1 ready]'
done

# Neither throwing out an expired pot nor correcting the opening time misleads the next count.
press '10:30 cook full rice' '10:55 done 1' '11:55 cook half rice' '12:15 done 2' \
  '12:15 count 110' '12:55 empty 1' '13:00 count 90'
shows 'rice  serve #2, runs out 13:45 [#2 ready]'
press '11:30 cook full rice' '11:55 done 1' '12:40 hours 11:55 15:00' '12:46 count 15'
shows 'rice  serve #1, runs out 13:15 [#1 ready]'

# Crowds are listed under the pace, until they end or are cancelled.
booked='11:00 expect 600 13:00 13:40
11:00 expect 65535 9:00 12:05'
press "$booked"
[ "$(echo "$board" | sed -n 2,3p)" = '  crowd 1: 600 guests, 13:00 to 13:40
  crowd 2: 65535 guests, 09:00 to 12:05' ]
for line in '11:00 cancel 2' '12:05'; do
  press "$booked" "$line"
  [ "$(echo "$board" | grep crowd)" = '  crowd 1: 600 guests, 13:00 to 13:40' ]
done
for crowd in '0 13:00 13:40' '50 13:00 13:00' '50 13:40 13:00'; do
  press "11:00 expect $crowd"
  shows 'Refused: a crowd needs guests, and has to end after it starts.'
done
for crowd in '65536 13:00 13:40' '50 13:00' '50 13:00 13:60' '50 13:00 13:40 14:00'; do
  press "11:00 expect $crowd"
  shows "Refused: that line isn't understood."
done
press "$booked" '11:00 cancel 1' '11:00 cancel 1'
shows "Refused: there's no such crowd."
press "$booked" '10:59 cancel 9'
shows 'Refused: the clock went back.'

# A pour frees a pot, and the mix is thrown out when its older part would have been.
halves='11:30 cook half rice
11:35 cook half rice
11:50 done 1
11:55 done 2'
press "$halves" '12:20 pour 2 1'
shows 'rice  serve #1, runs out 13:20 [#1 ready]' \
  '150 guests an hour. Free: burners 4, pots 7, hands 6'
press "$halves" '12:20 pour 1 2' '13:50'
shows 'rice  OUT [#2 ready]' 'THROW OUT #2'

others='11:55 cook full dal
11:55 cook half rice
12:40 done 3'
press "$halves" "$others" '12:39 pour 9 9'
shows 'Refused: the clock went back.'
press "$halves" "$others" '12:40 pour 4 9'
shows "Refused: there's no such batch."
press "$halves" "$others" '12:40 pour 4 4'
shows "Refused: that batch isn't at the right stage."
for batches in '1 1' '3 1'; do
  press "$halves" "$others" "12:40 pour $batches"
  shows 'Refused: a batch can only be poured into another of the same dish.'
done
for batches in '2' '2 rice' '-2 1' '2 1 1'; do
  press "$halves" "12:20 pour $batches"
  shows "Refused: that line isn't understood."
done

# A late crowd is taken for walk-ins, until it's cancelled and booked again.
awaited='11:00 expect 300 12:30 13:00
12:30 count 75
12:45 count 38'
arrived='13:00 count 187
13:15 count 188'
press "$awaited"
pace_is 0
press "$awaited" "$arrived"
pace_is 752
press "$awaited" "$arrived" '13:15 cancel 1' '13:15 expect 300 12:45 13:15'
pace_is 152

# Counts from two doors have to be added up first.
press '13:00 count 75' '13:00 count 75'
pace_is 375
press '13:00 count 150'
pace_is 150

# A time that's too far ahead can't be taken back.
mistyped='11:30 cook full rice
11:55 done 1
21:30'
press "$mistyped"
shows 'dal   closed' 'sabzi closed' 'rice  closed [#1 ready]' 'THROW OUT #1'
press "$mistyped" '12:30 count 75'
shows 'Refused: the clock went back.'

# An overdue pot isn't flagged, and is fresh unless it's reported with its finish time.
press '11:00 cook full rice' '14:00'
shows '150 guests an hour. Free: burners 3, pots 7, hands 5'
only rice 'rice  OUT [#1 cooking]'
press '11:00 cook full rice' '14:00' '14:00 done 1'
shows 'rice  serve #1, lasts until closing [#1 ready]'
only THROW ''

# Only one meal's hours are planned at a time.
after_closing='14:25 expect 300 16:00 16:30'
press "$after_closing"
shows 'crowd 1: 300 guests, 16:00 to 16:30'
only CALL 'CALL 1: cook half rice, 20 min late'
press "$after_closing" '14:25 hours 16:00 19:00'
shows 'dal   runs out 16:00' 'sabzi runs out 16:00' 'rice  runs out 16:00' \
  'CALL 1: soak full dal, 10 min to spare'
press "$after_closing" '14:25 hours 16:00 19:00' '14:30 count 10'
shows "Refused: the hall isn't open yet."

# Emptying a pot only puts right the next one's estimate if it hasn't expired.
overcounted='11:00 cook half rice
11:20 done 1
11:40 cook half rice
12:00 done 2
13:15 count 190'
press "$overcounted" '13:19 empty 1'
shows 'rice  serve #2, runs out 13:58 [#2 ready]'
press "$overcounted" '13:20 empty 1'
shows 'rice  serve #2, about to run out [#2 ready]'

# The clock goes on past midnight.
night='22:00 hours 23:30 26:00
23:00 cook full rice
23:25 done 1
24:10 count 100'
press "$night"
pace_is 150
shows 'rice  serve #1, runs out 24:50 [#1 ready]'
press "$night" '0:15'
shows 'Refused: the clock went back.'
press "$night" '0:15' '25:25'
shows 'THROW OUT #1'
only CALL 'CALL 1: cook half rice, 20 min late'

# Only a call that's on the board can be accepted.
press '11:00 ok 1'
shows "Refused: there's no such call."
press '11:00'
[ "$(echo "$board" | grep -c CALL)" = 2 ] || expected 'two calls'
for call in 0 3; do
  press '11:00' "11:00 ok $call"
  shows "Refused: there's no such call."
done
press '11:00' '11:00 ok 2'
shows 'sabzi runs out 12:00 [#1 preparing]' '150 guests an hour. Free: burners 4, pots 7, hands 2'
only CALL 'CALL 1: soak full dal, 25 min late'
