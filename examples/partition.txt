# To the coordinator, a host that's cut off looks just like one that has crashed. But this one goes
# on serving until its holding time ends, which is why the coordinator has to wait.
subnet campus 203.0.113.0/24

host makati campus
host pasig campus

address 203.0.113.10 203.0.113.11

client ana 203.0.113.10 every 250ms

set hold 10s

at 10s cut makati
at 30s heal makati

# Without the coordinator nobody's holding time is renewed, so healthy hosts stop too.
at 40s crash coordinator
at 55s restart coordinator
