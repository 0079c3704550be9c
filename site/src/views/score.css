.score { display: grid; gap: 0.2rem; }
p { margin: 0; }
.total { display: flex; justify-content: space-between; }
.items { color: #6d5a43; font-size: 0.9rem; }

.tally { display: grid; grid-template-columns: repeat(auto-fit, minmax(6px, 1fr)); gap: 3px; }
.tally span { height: 0.55rem; border-radius: 2px; background: #ddcdab; transition: background-color 0.3s; }
.tally .spent { background: #b07c26; }
.tally .over { background: #922437; }
