# A planned handover needs no wait, because the holder releases its addresses. Each subnet is spread
# by itself, among the hosts that reach it. Try other seeds to lose other messages.
subnet campus 203.0.113.0/24
subnet library 198.51.100.0/24

host makati campus
host pasig campus library
host taguig library

address 203.0.113.10 203.0.113.11 203.0.113.12
address 198.51.100.20 198.51.100.21

client ana 203.0.113.11 every 100ms
client ben 198.51.100.20 every 100ms

set jitter 40ms
set loss 5%
set announcement-loss 50%

at 10s drain pasig
at 20s crash pasig
at 25s restart pasig
at 30s resume pasig
