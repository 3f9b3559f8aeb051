.ribbon {
  display: flex;
  flex-wrap: wrap;
  gap: 0.4rem 1rem;
  align-items: center;
  justify-content: space-between;
  padding: 0.55rem 2rem 0.55rem 1rem;
  background: #8e2a1b;
  color: #fdf3dc;
  clip-path: polygon(0 0, 100% 0, calc(100% - 1rem) 50%, 100% 100%, 0 100%);
  print-color-adjust: exact;
}
.ribbon p { margin: 0 }
.ribbon button { background: #00000038; color: inherit; --border: #fdf3dc66 }
