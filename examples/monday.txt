# A bad Monday at the town hall.
loss 10%
repeats 10%
delay 1m to 5m
crashes 2%
review mayor 1h
outage finance from 40m to 3h
cut finance mayor from 5h to 6h

document pencils purchase 38.50 at 0m

document roof contract 48000 at 0m
  send-back by finance
  revise to 9500 after 1h

document fountain permit 120000 at 10m
  withdraw at 2h

document fireworks grant 15000 at 30m
  reject by mayor

document van purchase 24000 at 30m
  withdraw at 5h
