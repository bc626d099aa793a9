# Dye Down the Drain

A deduction race to map a town's hidden drains, played over TCP with a plain line-by-line client.

    stet build
    tmp/main --listen 127.0.0.1:7000
    nc 127.0.0.1 7000
