# Dates and times are on the ship's clock, as far as the first `person` line.
voyage 2027-01-04 08:00 to 2027-06-04 12:00 "MV Bayanihan Star"
call 20m   # the shortest call that's worth making

# The clock before any change, and then each change in the order that it's made.
ship UTC+8
clock 2027-01-08 02:00 +1h
clock 2027-01-10 02:00 +1h
clock 2027-01-12 02:00 +1h
clock 2027-01-14 02:00 +1h
clock 2027-01-16 00:00 -24h   # the date line, eastbound: 15 January comes twice
clock 2027-01-17 02:00 +1h
clock 2027-01-19 02:00 +1h
clock 2027-01-21 02:00 +1h
clock 2027-01-23 02:00 +1h
clock 2027-02-03 02:00 -1h
clock 2027-02-05 02:00 -1h
clock 2027-02-07 02:00 -1h
clock 2027-02-09 02:00 -1h
clock 2027-02-11 00:00 +24h   # the date line, westbound: there's no 11 February
clock 2027-02-13 02:00 -1h
clock 2027-02-15 02:00 -1h
clock 2027-02-17 02:00 -1h
clock 2027-02-28 02:00 -1h
clock 2027-03-11 02:00 -1h
clock 2027-03-13 02:00 -1h
clock 2027-03-16 02:00 -30m
clock 2027-03-26 02:00 -30m
clock 2027-03-28 02:00 -1h
clock 2027-03-31 02:00 -1h
clock 2027-04-03 02:00 -1h
clock 2027-04-17 02:00 +1h
clock 2027-04-20 02:00 +1h
clock 2027-04-23 02:00 +1h
clock 2027-04-26 02:00 +1h
clock 2027-04-29 02:00 +1h
clock 2027-05-02 02:00 +1h

# The 12-to-4 watch until Singapore, and then the 4-to-8.
watch daily 00:00-04:00 until 2027-03-06
watch daily 12:00-16:00 until 2027-03-06
sleep daily 04:30-10:30 until 2027-03-06
sleep daily 21:30-23:30 until 2027-03-06
watch daily 04:00-08:00 from 2027-03-07
watch daily 16:00-20:00 from 2027-03-07
sleep daily 21:30-03:30 from 2027-03-07
duty sat 10:30-11:30 "Boat drill"
duty 2027-02-02 20:00 to 2027-02-03 04:00 "Purifier overhaul"
duty 2027-03-06 18:00 to 2027-03-07 04:00 "Bunkering"

# The crew's satellite hours at sea, with none in mid-Pacific, and phone signal in port.
signal daily 08:00-11:30 until 2027-01-13 "Satellite"
signal daily 17:00-22:00 until 2027-01-13 "Satellite"
signal 2027-01-15 17:00 2nd to 2027-01-15 21:00 2nd "Satellite"
signal daily 17:00-22:00 from 2027-01-20 until 2027-02-05 "Satellite"
signal daily 08:00-14:00 from 2027-02-16 until 2027-04-18 "Satellite"
signal daily 17:00-22:00 from 2027-02-16 until 2027-04-18 "Satellite"
signal daily 17:00-22:00 from 2027-04-30 "Satellite"
signal 2027-01-04 08:00 to 2027-01-05 06:00 "Manila"
signal 2027-01-25 06:00 to 2027-01-31 18:00 "Vancouver"
signal 2027-02-20 09:00 to 2027-02-25 15:00 "Busan"
signal 2027-03-06 05:00 to 2027-03-08 12:00 "Singapore"
signal 2027-03-18 10:00 to 2027-03-24 20:00 "Mumbai"
signal 2027-04-07 07:00 to 2027-04-13 16:00 "Durban"
signal 2027-05-06 12:00 to 2027-05-12 08:00 "Port Hedland"
signal 2027-05-22 06:00 to 2027-05-28 22:00 "Kaohsiung"
signal 2027-06-03 18:00 to 2027-06-04 12:00 "Manila"

# The lines under each person are on that person's clock.
person Asia/Manila "Maria"
  birthday 05-09
  awake daily 05:30-22:30
  busy mon-fri 08:00-16:00 "Clinic"
  busy sun 09:00-10:30 "Mass"

person Asia/Manila "Ana"
  birthday 02-11
  awake daily 06:00-21:30
  busy mon-fri 07:00-15:30 until 2027-03-31 "School"
  busy sun 09:00-10:30 "Mass"

person Asia/Manila "Miguel"
  birthday 03-14
  awake daily 06:30-20:30
  busy mon-fri 07:30-12:00 until 2027-03-31 "School"
  busy sat 15:00-17:00 "Basketball"
  busy sun 09:00-10:30 "Mass"

person Europe/London "Ate Liza"
  birthday 04-24
  awake daily 07:00-23:00
  busy mon,tue 19:30-08:00 "Night shift"
  busy tue,wed 08:00-15:00 "Resting"
