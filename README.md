# Radiocarbon date batches

A TCP server that converts radiocarbon measurements into calendar ranges.

    stet build
    tmp/main --listen 127.0.0.1:1950
