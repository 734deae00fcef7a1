# The Junk Heap Dancer

A TCP server for a communal sculpture of stacked rubbish, whose shadows become the frames of a dance.

    stet build
    tmp/main --listen 127.0.0.1:7000
