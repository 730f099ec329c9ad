.times {
  display: grid;
  grid-template-columns: repeat(auto-fill, minmax(3.9rem, 1fr));
  gap: 0.55rem 0.4rem;
}

.times .control { min-height: 2.75rem }
.times b { font-size: 1.25rem }
