.story { container-type: inline-size; flex: 1; min-height: 0; padding: 0.5rem; }
