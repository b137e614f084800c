# Simulated taxi meter
A TCP server that plays a taxi meter, so that a driver app can be tried without driving around town.

    stet build
    tmp/main --listen 127.0.0.1:9000
