# The address moves in four seconds. Why do two of its three clients go on failing?
subnet campus 203.0.113.0/24

host makati campus
host pasig campus
host taguig campus

address 203.0.113.10 203.0.113.11 203.0.113.12

client ana 203.0.113.10
client ben 203.0.113.10
client carlo 203.0.113.10 remember 45s deaf

at 5s lose announcements to ben
at 10s crash makati
