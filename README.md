# roof

A library for C++ games that passes weight through a block building, and brings down what can't hold. SPEC.md describes it.
