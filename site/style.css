@import "stet/look";

@palette { color: #e9a94a; gray: warm }

main { position: fixed; inset: 0; overflow: hidden; background: #241c30 }
#stage { position: absolute; inset: 0; width: 100%; height: 100%; max-width: none }
#length { position: absolute }
