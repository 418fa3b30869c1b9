# makati's heartbeats never stop, so it looks healthy. Why does ana fail, and ben never?
subnet campus 203.0.113.0/24
subnet library 198.51.100.0/24

host makati campus library
host pasig campus library

address 203.0.113.10 203.0.113.11
address 198.51.100.20

client ana 203.0.113.10
client ben 198.51.100.20

set detection 4s

# This is too short for makati to notice, so nothing moves.
at 10s unplug makati campus
at 13s plug makati campus

# This time it gives up its campus address, and keeps the library's.
at 25s unplug makati campus
at 45s plug makati campus
