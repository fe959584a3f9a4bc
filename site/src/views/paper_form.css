.classes { display: grid; gap: 0.35rem }
textarea { max-height: 12rem }
h2, .alert { overflow-wrap: anywhere }
