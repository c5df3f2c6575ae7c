the 90000
for 20000
red 900
white 700
shows 600
top 500
laptop 400
shoes 400
running 300
size 300
wireless 300
keyboard 200
stand 200
men's 150
t-shirt 120
shelf 100
kayak 30
lap 20
running shoes 250
laptop stand 80
wireless keyboard 90
