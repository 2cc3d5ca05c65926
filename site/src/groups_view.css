.names { display: block; min-width: 7em; white-space: normal; overflow-wrap: anywhere }
