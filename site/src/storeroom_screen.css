.good-picker { max-width: 24rem }
.portions { display: grid; gap: .5rem; margin: 0; padding: 0; list-style: none }
.portions li { display: flex; flex-wrap: wrap; align-items: baseline; gap: .125rem .5rem; margin: 0 }
.portions a { overflow-wrap: anywhere }
