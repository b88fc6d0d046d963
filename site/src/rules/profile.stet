// The settings: who is learning, where, and what her license needs.
import ./progress { Requirements }
import ./sun { Place }

pub data Profile { learner: Text, permit: Text = "", home: Place, required: Requirements }
