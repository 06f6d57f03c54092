.map { display: block; width: 100%; user-select: none; --land: #d3e2a8; --leaves: #86b562; --water: #8fcbd6; }
