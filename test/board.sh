#!/bin/sh
# Presses buttons on the sample display, and reads its board.
set -eu

stet build --lib c langar.stet -o dist/board
cc -Wall -Wextra -Werror -fsanitize=address,undefined -fno-sanitize-recover=all -iquote dist/board \
  hosts/c/display.c dist/board/langar_rt.c dist/board/liblangar.a -pthread -o dist/board/display

# Gives a new display these lines, and keeps what it prints for the last one.
press() {
  printf '%s\n' "$@" | dist/board/display > dist/board/out
  board=$(awk '/^>/ { text = ""; next } { text = text $0 "\n" } END { print text }' dist/board/out)
}

shows() {
  for line; do
    echo "$board" | grep -qxF "  $line" || { cat dist/board/out; echo "Expected: $line"; exit 1; }
  done
}

# A pot that's reported late keeps for two hours from the time that the cooks give.
press '11:00 cook full rice' '14:00 done 1 11:25'
shows 'rice  OUT [#1 ready]' 'THROW OUT #1' '150 guests an hour. Free: burners 4, pots 7, hands 6'
press '11:00 cook full rice' '12:10 done 1 11:25' '13:24'
shows 'rice  serve #1, runs out 13:25 [#1 ready]'
press '11:00 cook full rice' '12:10 done 1 11:25' '13:25'
shows 'rice  OUT [#1 ready]' 'THROW OUT #1'

# The time has to be from when its cooking began, up to the report.
begun='11:00 cook full rice
11:00 prepare full sabzi'
for time in 10:59 11:31; do
  press "$begun" "11:30 done 1 $time"
  shows 'Refused: that time is before its cooking began, or is still to come.'
done
press "$begun" '11:30 done 2 11:31'
shows "Refused: that batch isn't at the right stage."
press "$begun" '11:30 done 9 11:31'
shows "Refused: there's no such batch."
press "$begun" '11:30 done 1 11:60'
shows "Refused: that line isn't understood."
press "$begun" '11:30 done 1 11:00'
shows 'rice  serve #1, runs out 13:00 [#1 ready]'
press "$begun" '11:30 done 1'
plain=$board
press "$begun" '11:30 done 1 11:30'
[ "$board" = "$plain" ]

# The board says when the hall has closed.
press '14:59'
shows 'dal   OUT' 'sabzi OUT' 'rice  OUT'
press '15:00'
shows 'dal   closed' 'sabzi closed' 'rice  closed'
press '15:00' '15:00 hours 18:00 21:00'
shows 'dal   runs out 18:00' 'sabzi runs out 18:00' 'rice  runs out 18:00'

# Every dish is closed from the closing time that's in force, and never before, whatever its food.
for hours in 12:00-14:30 12:00-15:30 14:10-15:10 16:00-14:20; do
  closing=${hours#*-}
  [ "$hours" != 16:00-14:20 ] || closing=15:00  # Those hours are refused.
  press '14:00 cook full rice' '14:00 done 1' '14:00 cook full dal' '14:00 off sabzi 18:00' \
    "14:00 hours ${hours%-*} ${hours#*-}" $(seq -f '14:%02g' 0 59) $(seq -f '15:%02g' 0 59)
  awk -v closing="$closing" '
    /^>/ { time = $2 }
    /^  (dal|sabzi|rice) / && (time >= closing) != ($0 ~ /closed/) {
      print "At " time ", closing at " closing ":" $0
      exit 1
    }' dist/board/out
  shows 'dal   closed [#2 cooking]' 'sabzi closed, put off' 'rice  serve #1, closed [#1 ready]'
done

# Neither throwing out an expired pot nor correcting the opening time misleads the next count.
press '10:30 cook full rice' '10:55 done 1' '11:55 cook half rice' '12:15 done 2' \
  '12:15 count 110' '12:55 empty 1' '13:00 count 90'
shows 'rice  serve #2, runs out 13:45 [#2 ready]'
press '11:30 cook full rice' '11:55 done 1' '12:40 hours 11:55 15:00' '12:46 count 15'
shows 'rice  serve #1, runs out 13:15 [#1 ready]'

# Crowds are listed under the pace, until they end or are cancelled.
booked='11:00 expect 600 13:00 13:40
11:00 expect 65535 9:00 12:05'
press "$booked"
[ "$(echo "$board" | sed -n 2,3p)" = '  crowd 1: 600 guests, 13:00 to 13:40
  crowd 2: 65535 guests, 09:00 to 12:05' ]
for line in '11:00 cancel 2' '12:05'; do
  press "$booked" "$line"
  [ "$(echo "$board" | grep crowd)" = '  crowd 1: 600 guests, 13:00 to 13:40' ]
done
for crowd in '0 13:00 13:40' '50 13:00 13:00' '50 13:40 13:00'; do
  press "11:00 expect $crowd"
  shows 'Refused: a crowd needs guests, and has to end after it starts.'
done
for crowd in '65536 13:00 13:40' '50 13:00' '50 13:00 13:60' '50 13:00 13:40 14:00'; do
  press "11:00 expect $crowd"
  shows "Refused: that line isn't understood."
done
press "$booked" '11:00 cancel 1' '11:00 cancel 1'
shows "Refused: there's no such crowd."
press "$booked" '10:59 cancel 9'
shows 'Refused: the clock went back.'

# A pour frees a pot, and the mix is thrown out when its older part would have been.
halves='11:30 cook half rice
11:35 cook half rice
11:50 done 1
11:55 done 2'
press "$halves" '12:20 pour 2 1'
shows 'rice  serve #1, runs out 13:20 [#1 ready]' \
  '150 guests an hour. Free: burners 4, pots 7, hands 6'
press "$halves" '12:20 pour 1 2' '13:50'
shows 'rice  OUT [#2 ready]' 'THROW OUT #2'

others='11:55 cook full dal
11:55 cook half rice
12:40 done 3'
press "$halves" "$others" '12:39 pour 9 9'
shows 'Refused: the clock went back.'
press "$halves" "$others" '12:40 pour 4 9'
shows "Refused: there's no such batch."
press "$halves" "$others" '12:40 pour 4 4'
shows "Refused: that batch isn't at the right stage."
for batches in '1 1' '3 1'; do
  press "$halves" "$others" "12:40 pour $batches"
  shows 'Refused: a batch can only be poured into another of the same dish.'
done
for batches in '2' '2 rice' '-2 1' '2 1 1'; do
  press "$halves" "12:20 pour $batches"
  shows "Refused: that line isn't understood."
done
