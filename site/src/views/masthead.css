header {
  display: flex;
  flex-wrap: wrap;
  align-items: center;
  gap: 0.5rem 1rem;
}

h1 { flex: 0 1 24rem; margin: 0; font-size: 2rem; }
input { flex: 1 1 14rem; width: auto; }
.buttons { display: flex; flex-wrap: wrap; gap: 0.125rem; }
p { margin: 0 0 0 auto; font-size: 1.2em; }
