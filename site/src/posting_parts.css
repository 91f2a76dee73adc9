small { display: block; font-size: 0.92rem; overflow-wrap: anywhere }
